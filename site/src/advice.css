.strip {
  display: flex;
  align-items: center;
  justify-content: space-between;
  gap: 1rem;
  min-height: 4rem;
  padding: 0.4rem 1.25rem;
  background: var(--pines);
  color: #fff;
}

.advice { margin: 0; font-size: 0.95rem; line-height: 1.35 }
.strip button { flex: none; height: 2.5rem; background: var(--paper); color: var(--ink) }

/* There's room for the longest advice, so that the camps don't shift when it changes. */
@media (max-width: 76rem) {
  .strip { min-height: 5.4rem }
  .advice { font-size: 0.85rem }
}

/* Here a refusal takes two lines, which need room above the advice and the button. */
@media (max-width: 36rem) {
  .strip { gap: 0.6rem; padding: 1.75rem 0.75rem 0.4rem }
  .strip button { width: 7.6rem; height: auto; padding-block: 0.4rem; white-space: normal }
}
