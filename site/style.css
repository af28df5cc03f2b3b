@import "stet/look";
@import "./styles/frame.css";
@import "./styles/grid.css";
@import "./styles/drawing.css";
@import "./styles/quote.css";
@import "./styles/paper.css";
@import "./styles/stock.css";

@palette { color: #1f5c45; gray: warm }
