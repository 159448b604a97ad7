/* `frame_margin` in drawing.stet counts this padding. */
.drawing { padding: 0.5rem }
svg { display: block; width: 100%; user-select: none }

/* Otherwise the browser may scroll the page to keep a part of the drawing that has moved in place. */
.frame { overflow-anchor: none }

.laid { animation: lay 1.4s 1.2s ease-out backwards }

.key, .legend, .legend li, label { display: flex; flex-wrap: wrap; gap: 0.2rem 1rem; align-items: center; font-size: 0.85rem }
.key { justify-content: space-between; padding-inline: 0.4rem }
label, .legend li { gap: 0.35rem }
input { width: 7rem }
.legend li::before { content: ""; width: 1.1rem; box-sizing: border-box }
.life::before { border-top: 5px solid var(--red) }
.descent::before { border-top: 2px solid #1a120a }
.believed::before { border-top: 3px dotted #f0402a }
.really::before { border-top: 3px solid #0a5fd0 }
.legend .written::before { width: 9px; height: 13px; border: 2px solid var(--blue-ink); background: #fff }
.legend .done::before { width: 8px; height: 8px; border: 1px solid; border-radius: 50%; background: #fff }
.legend .sealed::before { content: "✓"; height: 1.1rem; border: 1px solid; border-radius: 50%; background: #ffd23d; font: 700 0.7rem/1rem sans-serif; text-align: center }

@media (max-width: 768px) { .frame { height: var(--phone-height); background: #163f73 } }
@keyframes lay { from { opacity: 0; translate: 0 -90px } }
