@import "stet/look";

@palette { color: #ffb347 }

:root {
  --font-heading: "Iowan Old Style", "Palatino Linotype", Palatino, Georgia, serif;
  --easy: #5ff0e0;
  --long: #ffc870;
}

/* Each boat has a color, which follows its owner round the page. */
.of-you { --tint: #ffd23f; }
.of-noi { --tint: #9be564; }
.of-daeng { --tint: #ff6b9a; }
.of-heng { --tint: #62d0f5; }
.of-somchai { --tint: #66e6bd; }
.of-mali { --tint: #ff9466; }
.of-lek { --tint: #bd9bff; }
