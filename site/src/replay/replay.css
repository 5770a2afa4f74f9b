#replay { grid-template-columns: 11rem minmax(0, 1fr) 12rem; align-items: center; gap: 1rem; padding-block: 0; }
.side { display: grid; gap: 0.45rem; padding-block: 0.75rem; }
figure { position: relative; align-self: stretch; display: grid; margin: 0; background: #060810; }
figcaption { position: absolute; inset: auto 14% 0.5rem 30%; font-size: 0.8125rem; text-align: center; }

.gauge { display: grid; grid-template-columns: 1fr auto; gap: 2px; font-size: 0.75rem; line-height: 1.2; }
.label { justify-self: start; }
.tank { grid-column: 1 / -1; height: 5px; border-radius: 3px; background: var(--border); overflow: hidden; }
.tank div { height: 100%; background: var(--tone); }

@media (max-width: 52rem) {
  #replay { grid-template-columns: 1fr 1fr; align-items: start; row-gap: 0; overflow: hidden; }
  figure { grid-area: 1 / 1 / 2 / -1; margin-inline: -1rem; }
  figcaption { position: static; padding-bottom: 0.4rem; }
}

/* Side by side, a figure would run into its label. */
@media (max-width: 24rem) {
  #replay { grid-template-columns: minmax(0, 1fr); }
  .side:last-child { padding-top: 0; }
}
