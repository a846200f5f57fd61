.exchange { position: relative; display: grid; gap: 0.35rem; align-content: start }
p { margin: 0 }

.bubble { width: fit-content; max-width: 78%; padding: 0.45rem 0.8rem; border-radius: 14px }
.trainee { justify-self: end; border-bottom-right-radius: 3px; background: #1d5c57; color: #fff }
.customer {
  border-bottom-left-radius: 3px;
  background: light-dark(#f3e8d2, #3a352c);
  font: 1.05rem/1.35 var(--font-heading);
}

.response { display: flex; align-items: center; gap: 0.5rem }
.aside { color: var(--muted-foreground); font: italic 1rem var(--font-heading) }
.ruling { justify-self: end }
.change { font-size: 0.72rem; white-space: nowrap }

.screen {
  justify-self: end;
  padding: 0.45rem 0.8rem;
  border-radius: 5px;
  background: #0f1d1a;
  color: #9fe8bd;
  font: 0.8rem/1.4 var(--font-till);
}
