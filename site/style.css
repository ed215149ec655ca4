@import "stet/look";

@palette { color: #b4521e; gray: warm }

:root {
  --font-heading: "Iowan Old Style", "Palatino Linotype", Palatino, Georgia, "Liberation Serif", serif;
  --paper: light-dark(#f8f2e6, #1b1815);
}

body, dialog { background: var(--paper); }
h2 { font-family: var(--font-heading); }

/* Each segment's tape has its own dye, and each puzzle its own cloth. */
.dye-0 { --dye: #a5403a; }
.dye-1 { --dye: #2f7a5b; }
.dye-2 { --dye: #6a54b0; }
.dye-3 { --dye: #96651b; }
.dye-4 { --dye: #2d6ca6; }

.cloth-purse { --cloth: #1f5f6e; --thread: #f2c879; }
.cloth-pencils { --cloth: #7d2f45; --thread: #f6e7b8; }
.cloth-jeans { --cloth: #2f4b7c; --thread: #f0a94b; }
.cloth-boot { --cloth: #5d3b25; --thread: #e8cf9a; }
.cloth-cushion { --cloth: #5d3f73; --thread: #f3bfd3; }
.cloth-hoodie { --cloth: #545a63; --thread: #eceff3; }
.cloth-backpack { --cloth: #99481f; --thread: #ffe2a8; }
.cloth-parka { --cloth: #4c5a30; --thread: #e3d29a; }
.cloth-wetsuit { --cloth: #1e3340; --thread: #7ef0c8; }
.cloth-bag { --cloth: #283d8f; --thread: #ff9f80; }
.cloth-tent { --cloth: #7d6220; --thread: #fff3d1; }
.cloth-circus { --cloth: #a32630; --thread: #ffe27a; }
.cloth-homemade { --cloth: #6b6152; --thread: #ffb3a1; }

@media (min-width: 105rem) and (min-height: 58rem) {
  :root { font-size: 115%; }
}
