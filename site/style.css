@import "stet/look";

@palette { color: #ffb347; gray: cool }

:root {
  --font-heading: "Iowan Old Style", "Palatino Linotype", Palatino, Georgia, serif;
  --easy: #5ff0e0;
  --long: #ffc870;
}

/* It's always night on the screen. The light colors are for paper. */
:root {
  --background: light-dark(white, #0c0a20);
  --foreground: light-dark(black, #f4eee6);
  --card: light-dark(white, #15122e);
  --popover: light-dark(white, #1a1638);
  --muted-foreground: light-dark(#444, #b3aed1);
  --border: light-dark(#ccc, #332d5a);
  --secondary: light-dark(#eee, #2b2554);
}

h1, h2 { font-family: var(--font-heading); outline: none; }
dialog { width: 40rem; }
dialog h2 { font-size: 1.6rem; font-style: italic; }

/* Each boat has a color, which follows its owner round the page. */
.of-you { --tint: #ffd23f; }
.of-noi { --tint: #9be564; }
.of-daeng { --tint: #ff6b9a; }
.of-heng { --tint: #62d0f5; }
.of-somchai { --tint: #66e6bd; }
.of-mali { --tint: #ff9466; }
.of-lek { --tint: #bd9bff; }

@media (prefers-reduced-motion: reduce) {
  * { animation: none !important; transition: none !important; }
}
