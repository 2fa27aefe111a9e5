.victory {
  position: absolute;
  top: 44%;
  left: 50%;
  translate: -50% -50%;
  display: grid;
  justify-items: center;
  gap: 0.6rem;
  width: max-content;
  max-width: 92%;
  padding: clamp(0.7rem, 3vmin, 1.6rem) clamp(1rem, 5vmin, 2.6rem);
  border: 3px solid var(--gold);
  border-radius: 18px;
  background: #24141a;
  box-shadow: 0 12px 50px #000c;
  text-align: center;
  animation: arrive 0.4s 0.5s backwards ease-out;
}
.victory > * { margin: 0 }
.prize { display: flex; font-size: clamp(1.4rem, 6vmin, 2.6rem) }
h2 { font-family: var(--font-heading); font-size: clamp(1.3rem, 5vmin, 2.2rem) }
.choices { display: flex; flex-wrap: wrap; justify-content: center; gap: 0.6rem }

@keyframes arrive { from { opacity: 0; scale: 0.8 } }
