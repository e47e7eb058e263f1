header { display: flex; align-items: baseline; justify-content: space-between }
p { margin: 0 }
.tally, .blank { color: var(--muted-foreground); font-size: 0.875rem }

.blank { margin-top: 0.5rem; font-style: italic; line-height: 1.8rem }

ul { display: flex; flex-wrap: wrap; gap: 0.35rem; margin: 0; padding: 0; list-style: none }
ul:has(li) { margin-top: 0.5rem }

li {
  display: flex;
  align-items: center;
  margin: 0;
  padding-left: 0.7rem;
  border-radius: 1rem;
  background: var(--slide);
  color: #fff;
  font-weight: 700;
}

li.rope { background: var(--rope) }
li.mistake { background: #5d6174 }
.mistake .ends { text-decoration: line-through }
.mark { padding: 0.3rem 0.7rem 0.3rem 0.45rem; color: inherit; font-weight: 400 }
li button { display: grid; place-items: center; width: 1.9rem; height: 1.8rem; border-radius: 1rem; color: inherit }
li button:hover { background: #0003 }
