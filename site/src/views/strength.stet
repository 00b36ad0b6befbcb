// A bar with a block for each player, measured against the team's usual rating and the cap.
import ../rules/sheet { Sheet }

pub view Strength(sheet: Sheet, cap: Int) {
  live usual = sheet.usual_rating()
  live percent_a_point = 100.0 / F64(max(cap, @usual) + 2)

  <dl>
    <div><dt class="eyebrow">"Team rating"</dt><dd class="total">"{sheet.rating()}"</dd></div>
    <div><dt class="eyebrow"><i class="usual"></i>"Usual"</dt><dd>"{@usual}"</dd></div>
    <div><dt class="eyebrow"><i class="cap"></i>"Cap"</dt><dd>"{cap}"</dd></div>
  </dl>
  <div class="gauge" aria-hidden="true">
    for at, seat in sheet.seats key at {
      <span
        class.borrowed={seat.status is :borrowed(_, _)}
        style.width="{F64(seat.rating()) * @percent_a_point}%"
      ></span>
    }
    <i class="usual" style.left="{F64(@usual) * @percent_a_point}%"></i>
    <i class="cap" style.left="{F64(cap) * @percent_a_point}%"></i>
  </div>
  <small class="muted">"Players are rated for skill from 1 to 10."</small>
}
