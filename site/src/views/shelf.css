.shelf {
  display: flex;
  gap: 5px;
  margin: 0;
  padding: 5px;
  list-style: none;
  overflow-x: auto;
  scrollbar-width: thin;
  background: linear-gradient(#4a3222, #33221a);
  box-shadow: 0 1px 0 #6b4c31 inset, 0 6px 18px #0008;
}
li { position: relative; flex: 1 0 5.3rem; min-width: 0; margin: 0 }
.niche {
  display: grid;
  grid-template-columns: minmax(0, 1fr);
  justify-items: center;
  gap: 2px;
  align-content: start;
  width: 100%;
  height: 100%;
  padding: 7px 4px 4px;
  border-radius: 3px;
  background: radial-gradient(at 50% 0, #2a2420, #110e0d 75%);
  box-shadow: 0 2px 6px #000 inset;
  color: var(--muted-foreground);
}
.niche:hover, .niche[aria-pressed=true] {
  background: radial-gradient(at 50% 0, #5c4c34, #17120f 80%);
  color: var(--brass);
}
.niche[aria-pressed=true] { box-shadow: 0 0 0 1px var(--brass) inset }
.mount { width: 3.2rem; transition: scale 0.2s }
.niche:hover .mount { scale: 1.1 }
.name {
  max-width: 100%;
  overflow: hidden;
  font: 0.85rem var(--font-heading);
  text-overflow: ellipsis;
  white-space: nowrap;
}

/* A name that someone gave shows whole, so its niche widens, and then it wraps. */
.named { flex-basis: auto; min-width: 5.3rem; max-width: 19rem }
.named .name { padding-inline: 0.25rem; overflow-wrap: anywhere; text-align: center; white-space: pre-wrap }
