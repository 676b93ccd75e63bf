.painting {
  display: block;
  box-sizing: border-box;
  width: 100%;
  border: 5px solid #6b4a2f;
  border-radius: 2px;
  background: #fffcf4;
  box-shadow: 0 2px 8px rgb(60 40 20 / 0.3);
}

path { transition: fill 1.2s }
.bare { stroke: #a59a8c; stroke-width: 0.7 }

/* The part that this round will color is picked out in darker pencil. */
.bare.wanted { fill: #ece4d3; stroke: #4d4148; stroke-width: 1.1 }
