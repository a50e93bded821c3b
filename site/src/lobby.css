.intro { margin: 0; font: 1.05rem/1.4 var(--font-heading) }
.ledges { gap: 2px }

.ledge {
  position: relative;
  display: flex;
  align-items: center;
  gap: 0.7rem;
  margin: 0 -0.4rem;
  padding: 0.35rem 0.4rem;
  border-radius: 8px;
  cursor: pointer;
}

.ledge:hover { background: var(--wash) }
.ledge:has(:checked) { background: var(--card); box-shadow: inset 0 0 0 2px var(--primary) }
.ledge:has(:focus-visible) { outline: 2px solid var(--ring); outline-offset: 1px }
.ledge strong { font: 600 1.05rem var(--font-heading) }
.ledge small { display: block; color: var(--muted-foreground); font-weight: 400; line-height: 1.25 }

.swatch {
  flex: none;
  width: 3rem;
  padding: 0.45rem 0 1.15rem;
  border-radius: 6px;
  background: linear-gradient(var(--sky-top), var(--sky-middle) 40%, var(--sky-low) 74%, var(--shallows) 0);
  color: var(--ink);
  font-size: 0.8rem;
  font-weight: 700;
  text-align: center;
}

.best { flex: none; margin-left: auto; font-weight: 600; text-align: end }
