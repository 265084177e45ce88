@import "stet/look";

@palette { color: #ffc94d; gray: warm }

:root {
  --font-heading: "Iowan Old Style", "Palatino Linotype", Palatino, Georgia, serif;
  --radius: 0.75rem;
  --ink: #16211c;
  --cream: #fff6e3;
  --soft: #d3dccb;
  --gold: #ffc94d;
  --beacon: #8df3ff;
  --good: #7dffa8;
  --bad: #ff9a8f;
}

body { margin: 0; overflow: hidden; background: var(--ink) }
main { color: var(--cream); outline: none; user-select: none; -webkit-user-select: none }
h1, h2, h3 { font-family: var(--font-heading) }
canvas { position: fixed; inset: 0; width: 100%; height: 100%; touch-action: none }

/* Two thumbs on the wood mustn't start a zoom, but have to be able to undo one. */
canvas.zoomed { touch-action: pinch-zoom }

.panel { border: 1px solid #ffffff1f; border-radius: 1rem; background: #131e1adb; box-shadow: 0 4px 18px #0003 }
.portrait { flex: none; width: 2.6rem; height: 2.6rem }
button.primary { border-color: transparent; background: var(--gold); color: var(--ink); font-weight: 700 }
button.primary:hover { background: #ffd978 }
dialog { background: var(--ink); color: var(--cream) }

/* A notice keeps clear of the scores above it, and of the buttons at the foot. */
.toasts { --toasts-inset: 6rem 0.5rem auto auto }
