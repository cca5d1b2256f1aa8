.picker { width: min(50rem, 100vw - 1.5rem); max-width: none }
header { display: flex; align-items: center; justify-content: space-between }
.choices { display: grid; grid-template-columns: repeat(auto-fill, minmax(6.2rem, 1fr)); gap: 0.5rem }
.choice {
  display: flex;
  flex-direction: column;
  align-items: center;
  justify-content: start;
  gap: 0.2rem;
  padding: 0.5rem;
  border-radius: var(--radius);
  text-align: center;
  white-space: normal;
}
.choice:hover { background: var(--accent) }
.choice-name { font: 0.9rem/1.15 var(--font-heading) }
form { display: flex; flex-flow: row wrap; align-items: center; gap: 0.5rem; max-width: none; padding-top: 1rem; border-top: 1px solid var(--border) }
form input { width: 3.2rem; text-align: center }
form p { width: 100%; margin: 0 }
