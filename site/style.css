@import "stet/look";

@palette { color: #f08a2c; gray: warm }

:root {
  --font-heading: Georgia, "Times New Roman", "Liberation Serif", serif;
  --radius: 6px;
  --paper: #f3ead3;
  --ink: #1e1a16;
  --brass: #e6b85c;
  --molten: #ffa640;
  --hint: #8fd3f4;
  --good: #7fd08a;
  --bad: #ff6a55;
}

.shop {
  display: flex;
  flex-direction: column;
  min-height: 100svh;
  color: #eee4d2;
  background: radial-gradient(ellipse 75% 65% at 50% 38%, #3b2e23, #17120e) #17120e;
}

.shop > header {
  display: flex;
  flex-wrap: wrap;
  align-items: center;
  justify-content: space-between;
  gap: 0.3rem 1.5rem;
  padding: 0.6rem clamp(0.75rem, 3vw, 2rem);
  border-bottom: 1px solid #ffffff14;
  background: #0004;
}

.shop h1 { width: clamp(11rem, 21vw, 17rem); margin: 0; color: var(--molten); filter: drop-shadow(0 0 9px #ff5a0099) }
.shop > main { display: grid; flex: 1; align-content: center; padding: 1rem 0.5rem }

@media (prefers-reduced-motion: reduce) {
  *, ::before, ::after { animation: none !important; transition: none !important }
}
