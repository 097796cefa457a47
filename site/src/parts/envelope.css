address {
  display: grid;
  font: 0.85rem / 1.3 var(--font-typed);
  text-transform: uppercase;
  overflow-wrap: anywhere;
}

/* An envelope is white paper in the dark too. */
.envelope {
  display: grid;
  grid-template: "sender postage" 1fr "window window" auto "received received" 1fr / 1fr auto;
  gap: 0.4rem;
  width: 100%;
  min-height: 12.5rem;
  padding: 0.7rem 0.8rem;
  border: 6px solid;
  border-image: var(--airmail) 6;
  background: #fffefa;
  color: #26221d;
  box-shadow: 0 2px 6px #00000030;
}

.sender {
  grid-area: sender;
  font: italic 600 0.95rem / 1.2 var(--font-heading);
  overflow-wrap: anywhere;
}

.indicia, .postmark {
  grid-area: postage;
  align-self: start;
  border: 1px solid;
  text-align: center;
  text-transform: uppercase;
}

.indicia { width: 4.9rem; padding: 0.3rem; font-size: 0.55rem; line-height: 1.35 }

.postmark {
  display: grid;
  padding: 0.45rem 0.7rem;
  border-radius: 50%;
  font: 700 0.7rem var(--font-typed);
  rotate: 6deg;
}

.window {
  grid-area: window;
  justify-self: center;
  min-width: 70%;
  min-height: 4.4rem;
  padding: 0.5rem 0.8rem;
  border-radius: 8px;
  background: #eef1f5;
  box-shadow: inset 0 0 3px #00000040;
}

.received {
  grid-area: received;
  place-self: end;
  color: #24498a;
  font: 700 0.72rem var(--font-typed);
  text-transform: uppercase;
  rotate: -2deg;
}
