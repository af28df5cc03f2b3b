@import "stet/look";
@import "./styles/frame.css";
@import "./styles/grid.css";
@import "./styles/drawing.css";

@palette { color: #1f5c45; gray: warm }
