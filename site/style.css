@import "stet/look";

@palette { color: #f2b441; gray: warm }

canvas { position: fixed; inset: 0; width: 100%; height: 100% }
