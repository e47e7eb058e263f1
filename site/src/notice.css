/* It takes no room, so nothing shifts. It lies between the lowest camps and the advice. */
.notice { position: relative }

.refusal {
  position: absolute;
  inset: -10px 0.5rem auto;
  width: fit-content;
  margin: 0 auto;
  padding: 2px 0.6rem;
  border-radius: var(--radius);
  background: #ffe9a3;
  color: var(--ink);
  font-size: 0.85rem;
  line-height: 1.2;
}

/* On a phone that's on its side the advice may be out of sight, but there's sky beside the picture. */
@media (max-width: 56rem) and (min-aspect-ratio: 7/4) {
  .notice { position: sticky; bottom: 0 }
  .refusal { inset: auto auto 0.5rem 0.5rem; max-width: calc(50vw - 36dvh - 0.5rem); padding-block: 0.4rem }
}
