.welcome {
  display: grid;
  grid-template-columns: repeat(auto-fit, minmax(min(24rem, 100%), 1fr));
  gap: 1.5rem 3rem;
  align-items: center;
  padding-block: 1.5rem 2.25rem;
}
h1 { margin: 0.4rem 0 1.1rem; font-size: clamp(2.2rem, 5vw, 3.5rem); line-height: 1.05 }
h1 em { color: var(--primary-text) }

.steps { display: grid; gap: 0.9rem; counter-reset: step; font-size: 1rem }
.steps li { position: relative; padding-left: 2.6rem }
.steps li::before {
  content: counter(step);
  counter-increment: step;
  position: absolute;
  left: 0;
  width: 1.8rem;
  border-radius: 50%;
  background: var(--sign);
  color: var(--brass);
  font: 600 1rem/1.8rem var(--font-heading);
  text-align: center;
}

.queue {
  display: grid;
  grid-template-columns: repeat(auto-fill, minmax(min(18rem, 100%), 1fr));
  gap: 1.25rem;
  margin-bottom: 2rem;
}
.ticket { position: relative; padding: 0; overflow: hidden; transition: translate 0.15s, box-shadow 0.15s }
.ticket:hover { translate: 0 -3px; box-shadow: 0 10px 24px #3a2a1826 }
.place {
  position: absolute;
  top: 0;
  right: 1rem;
  padding: 0.35rem 0.6rem;
  border-radius: 0 0 4px 4px;
  background: #fffdf8;
  color: #2c2220;
  font: 700 0.8rem var(--font-till);
}
.about { display: flex; flex-wrap: wrap; align-items: center; justify-content: space-between; padding: 0.8rem 1rem }
.about h2 { margin: 0; font-size: 1.45rem }
.about a { color: inherit; font-family: var(--font-heading); text-decoration: none }
.about a::after { content: ""; position: absolute; inset: 0 }
.about p { flex-basis: 100%; margin: 0 }
