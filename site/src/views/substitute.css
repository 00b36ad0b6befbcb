.substitute { display: grid; gap: 0.2rem; justify-items: center; padding-block: 1.1rem 0.9rem; text-align: center }
.substitute b { font-size: 1.1rem }
.badge { margin-top: 0.3rem }

.invitation {
  background: var(--selected);
  border-radius: 14px 14px 4px;
  font-size: 0.82rem;
  margin-bottom: 0.9rem;
  padding: 0.7rem 0.8rem;
}

.invitation p { margin: 0 0 0.4rem }
.invitation button { align-items: center; display: inline-flex; gap: 0.3rem }

footer { display: flex; flex-wrap: wrap; gap: 0.4rem; justify-content: center }
.yes { background: var(--success-soft); border-color: var(--success-mark); color: var(--success); font-weight: 700 }
