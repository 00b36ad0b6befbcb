p { margin: 0 }
ul { list-style: none; margin: 0; padding: 0 }

li { align-items: center; border-top: 1px solid var(--border); display: flex; gap: 0.75rem; margin: 0; padding-block: 0.3rem }
li:last-child { border-bottom: 1px solid var(--border) }
li div { display: grid; flex: 1; line-height: 1.3; min-width: 0 }
label { align-items: center; display: flex; flex: none; gap: 0.4rem; min-height: 2.75rem }

/* Stet's look only lays out a heading and a footer like this in a form, and this dialog can't be
   one (see finish.stet). So these rules make it look like League settings. */
h2 { margin: 0 0 -0.5rem }
footer { border-top: 1px solid var(--border); display: flex; flex-wrap: wrap; gap: 0.5rem; justify-content: end; padding-top: 1rem }

@media (max-width: 36rem) {
  footer button { flex: auto }
}
