@import "stet/look";
@import "./styles/frame.css";
@import "./styles/plan.css";
@import "./styles/liquid.css";
@import "./styles/section.css";
@import "./styles/editing.css";
@import "./styles/findings.css";
@import "./styles/design.css";
@import "./styles/small.css";

@palette { color: #a8541f; gray: warm }

:root {
  --font-size: 14px;
  --font-heading: "Iowan Old Style", Charter, Georgia, "Liberation Serif", serif;

  --ground: light-dark(#f3eee3, #1d1b18);
  --grid: light-dark(#e5decd, #2a2723);
  --slab: light-dark(#fdfcf8, #2e2b27);
  --wall: light-dark(#4d4944, #b9b2a7);
  --plinth: light-dark(#d3cec4, #57524b);
  --pump: light-dark(#5d8189, #4d747d);
  --copper: #dc9a66;
  --copper-edge: #7d431f;
  --spirit: light-dark(#f2b230, #b87c14);
  --spirit-edge: light-dark(#9a5f00, #ffd27a);
  --escape: light-dark(#c8321f, #ff7561);
  --safe: light-dark(#2c7049, #72c795);
  --chosen: light-dark(#1668c9, #6cb2ff);
}
