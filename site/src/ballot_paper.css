/* A ballot is black on white, even in dark mode. The dashes down its sides are a scanner's marks. */
.paper {
  --marks: repeating-linear-gradient(#1c1c1c 0 0.45rem, transparent 0.45rem 1.3rem);
  display: grid;
  gap: 1.25rem;
  padding: 2rem clamp(2rem, 5vw, 3rem) 1.25rem;
  border: 1px solid #d6d3cb;
  background: var(--marks) left 0.6rem top 1rem / 0.7rem calc(100% - 2rem) no-repeat,
    var(--marks) right 0.6rem top 1rem / 0.7rem calc(100% - 2rem) no-repeat, #fff;
  box-shadow: 0 0.4rem 1.5rem rgb(0 0 0 / 8%);
  color: #1c1c1c;
  overflow-wrap: anywhere;
}

.paper > header { display: grid; margin: 0; justify-items: center; gap: 0.3rem; padding-block-end: 1.25rem; border-block-end: 4px double; text-align: center }
.paper > header h2 { font-family: var(--font-heading); font-size: 1.75rem }
.paper > footer { color: #5c5a55; font-size: 0.8rem; text-align: center }
.paper > header > * { margin: 0 }
.stamp { padding: 0.1rem 0.7rem; border: 2px solid; color: #a51d2d; font-size: 0.8rem; font-weight: 700; letter-spacing: 0.15em; text-transform: uppercase }
.precinct { font-weight: 700 }
.nothing { padding: 0.75rem; font-style: italic; text-align: center }

.contests { columns: 16rem 2; column-gap: 1rem }
.contest, .measure { display: block; margin: 0 0 1rem; padding: 0; border: 2px solid; break-inside: avoid }
:is(.contest, .measure) > header { display: block; margin: 0; padding: 0.55rem 0.75rem; background: #ecebe6 }
:is(.contest, .measure) h3 { font-family: var(--font-sans); font-size: 1.05rem; font-weight: 700 }
:is(.contest, .measure) > header p { display: flex; flex-wrap: wrap; justify-content: space-between; gap: 0 1rem; max-width: none; font-size: 0.85rem }
.seats { font-weight: 600 }

/* A question can be long, so a measure takes the paper's whole width. */
.measure { margin: 0 }
.measure .question { padding: 0.75rem }

ol { margin: 0; padding: 0; list-style: none }
li { display: flex; align-items: center; gap: 0.75rem; min-height: 2.9rem; margin: 0; padding: 0.4rem 0.75rem; border-block-start: 1px solid #b9b6ae }
li::before { content: ""; flex: none; width: 1.4rem; height: 0.85rem; border: 2px solid; border-radius: 50% }
li > div { flex: 1; line-height: 1.25 }
li small { display: block; color: #5c5a55 }
.name, .choice { font-weight: 600 }

/* When Chromium splits a grid between sheets, it can lose some of what's inside, or print over it.
   So on paper, whatever can run on to another sheet is a plain block, as is everything around it. */
@media print {
  .paper { display: block; padding: 0; border: 0; background: none; box-shadow: none }
  .paper > * + * { margin-block-start: 1.25rem }
  li { break-inside: avoid }
}
