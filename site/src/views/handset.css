aside { display: flex; flex-direction: column; align-items: center; gap: 0.75rem; padding: 0.85rem 0.5rem; overflow-y: auto; }
.choices { --gap: 0.5rem; justify-content: center; }
.choices label { gap: 0.35rem; font-size: 0.8rem; }

.phone { display: grid; flex: none; gap: 0.75rem; width: 17rem; padding: 0.9rem 0.8rem 1.5rem; border-radius: 2rem 2rem 2.75rem 2.75rem; background: linear-gradient(160deg, #35506b, #1a2837 60%); box-shadow: inset 0 0 0 2px #ffffff1f, inset 0 -6px 12px #0005, 0 10px 18px -8px #0008; }
/* The earpiece. */
.phone::before { content: ""; justify-self: center; width: 3rem; height: 5px; border-radius: 3px; background: #0b121a; }

.display { display: grid; grid-template: auto minmax(0, 1fr) auto / minmax(0, 1fr); gap: 0.3rem; height: 18.5rem; padding: 0.4rem 0.5rem; border: 4px solid #0b121a; border-radius: 12px; }
.signal { display: flex; align-items: center; gap: 0.3rem; padding-bottom: 0.2rem; border-bottom: 1px solid #0003; font-size: 0.7rem; white-space: nowrap; }
.code { flex: 1; overflow: hidden; }
.clock { padding-inline: 0.25rem; }
.clock.low { background: var(--lcd-ink); color: var(--lcd); }
.words { display: grid; overflow-y: auto; scrollbar-width: thin; }
.notice { place-self: center; font-weight: 700; text-align: center; }
.display input { height: 1.6rem; min-height: 0; padding: 0 0.4rem; border: 1px solid var(--lcd-ink); border-radius: 2px; background: none; box-shadow: none; color: inherit; font: inherit; }
.display input::placeholder { color: #4c5f42; }

.keys { display: grid; grid-template-columns: repeat(3, 1fr); gap: 0.4rem; padding-inline: 0.3rem; }
.keys button { display: flex; align-items: center; justify-content: center; gap: 0.3rem; height: 2.25rem; border-radius: 0.6rem 0.6rem 1rem 1rem; background: var(--key, #3c5269); box-shadow: inset 0 1px #ffffff30, 0 2px #0b121a; color: white; font-size: 1.05rem; font-weight: 600; touch-action: manipulation; }
.keys button:hover { filter: brightness(1.15); }
.keys button:active { translate: 0 2px; box-shadow: none; }
.keys button:focus-visible { outline: 2px solid white; }
.keys small { color: #c5d3e0; font-size: 0.65rem; font-weight: 400; }
.keys small:empty { display: none; }
.keys .send { --key: #1f7a4d; font-size: 0.85rem; }
.keys .restart { --key: #a93a32; font-size: 0.85rem; }

.trail, .note { max-width: 17rem; margin: 0; font-size: 0.8rem; text-align: center; overflow-wrap: anywhere; }
.trail { display: flex; flex-wrap: wrap; align-items: center; justify-content: center; gap: 0.3rem; font-weight: 600; }
.trail .digit { max-width: 100%; }
.note { color: var(--muted-foreground); }
