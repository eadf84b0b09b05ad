p, h3 { margin: 0; }
.lead { margin-bottom: 16px; font: italic 1.15rem var(--font-heading); }
.topics { display: grid; grid-template-columns: repeat(auto-fit, minmax(min(22rem, 100%), 1fr)); gap: 18px 32px; }
.topic { display: grid; grid-template: auto 1fr / 52px 1fr; gap: 2px 12px; }
.picture { grid-row: span 2; width: 52px; }
.topic h3 { font-size: 1.1rem; }
.topic p { font-size: 0.9rem; line-height: 1.4; }
details { font-size: 0.9rem; }
footer { display: flex; flex-wrap: wrap; justify-content: space-between; }
