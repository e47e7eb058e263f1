.masthead {
  display: flex;
  align-items: center;
  gap: 1.5rem;
  height: 3rem;
  padding-inline: 1.25rem;
  background: var(--ink);
  color: var(--paper);
}

.name { display: flex; align-items: center; gap: 0.5rem; margin: 0; font: 700 1.15rem var(--font-heading) }

nav { display: flex; gap: 0.15rem; margin-inline-end: auto }
nav a { padding: 0.3rem 0.8rem; border-radius: 1rem; color: inherit; text-decoration: none }
nav a:hover { background: #fff2 }
nav a[aria-current] { background: var(--paper); color: var(--ink); font-weight: 700 }
.masthead :focus-visible { outline-color: #ffc93c }

.tools { display: flex }
.tools button { background: none; color: inherit }
.tools button:hover { background: #fff2 }

@media (max-width: 56rem) {
  .masthead { gap: 0.4rem; padding-inline: 0.5rem }
  .name { display: none }
  nav a { padding-inline: 0.65rem }
  .tools button { padding-inline: 0.6rem }

  /* The words are hidden from sight, and still name their buttons. */
  .tools span { position: absolute; width: 1px; height: 1px; overflow: hidden; clip-path: inset(50%) }
}
