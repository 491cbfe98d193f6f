/* It's night in the drawing whatever the page's theme, so its colors are its own. */
.night { position: sticky; top: 1rem; display: grid; margin: 0; padding-top: 2.5rem; border-radius: var(--radius); overflow: hidden; background: linear-gradient(#101f2e, #27445e); color: #dbe6ef }
.tower { position: relative; display: grid; gap: 5px; width: min(100% - 2.5rem, 28rem); margin-inline: auto; padding: 14px 10px 18px; border-top: 5px solid #5d7489; background: #364b5f }
.tower::before { content: ""; position: absolute; bottom: 100%; left: 18%; width: 18%; height: 22px; border-radius: 4px 4px 0 0; background: #5d7489 }
.floor { display: grid; grid-template-columns: repeat(auto-fit, minmax(2.25rem, 1fr)); gap: 2px 5px }

.pane { display: flex; justify-content: center; align-items: center; gap: 1px; min-width: 0; height: 1.5rem; border-radius: 2px; overflow: hidden; font-size: .6875rem; font-weight: 600; text-decoration: none; transition: opacity .15s }
.pane > :global(svg) { flex: none; width: .7rem; height: .7rem; fill: currentColor }
.pane.fine { background: #f4ecd2; color: #55492a }
.pane.at-risk { background: repeating-linear-gradient(135deg, #f4ecd2 0 4px, #cfc195 4px 7px); color: #352d16 }
.pane.unlisted { box-shadow: inset 0 0 0 1px #7f95a8; color: #dbe6ef }
.pane.out { color: #fff }
.pane.water { background: #0b74cf }
.pane.heat { background: #cf4a0a }
.pane.both { background: #b01d68 }
.pane.dim { opacity: .25 }

figcaption { display: flex; flex-wrap: wrap; justify-content: center; gap: .375rem 1rem; margin: 0; padding: .875rem 1rem; background: #0d1924; color: inherit; font-size: .8125rem }
figcaption span { display: flex; align-items: center; gap: .375rem }
figcaption .pane { width: 1rem; height: .875rem }
