.emergency { padding: clamp(20px, 4vw, 44px); border-radius: 14px; background: var(--alarm); color: #fff }

header { display: flex; align-items: center; gap: 12px; font-size: 1.6rem }
h2 { margin: 0; font-size: 1.15rem; letter-spacing: .04em; text-transform: uppercase }

ol { display: grid; gap: 26px; margin: 32px 0; padding: 0; list-style: none; font-family: var(--font-spoken) }
li { display: grid; grid-template-columns: auto 1fr; gap: 4px 18px; counter-increment: advice }
li::before {
  content: counter(advice);
  grid-row: span 2;
  width: 42px;
  height: 42px;
  border-radius: 50%;
  background: #fff;
  color: var(--alarm);
  font: 700 1.3rem/42px var(--font-sans);
  text-align: center;
}
strong { font-size: clamp(1.6rem, 4vw, 2.4rem); line-height: 1.1 }
span { font-size: 1.25rem; line-height: 1.3 }

p { margin: 0; padding-top: 18px; border-top: 1px solid #fff6 }
