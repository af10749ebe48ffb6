@import "stet/look";
@import "./styles/frame.css";
@import "./styles/overview.css";
@import "./styles/scope.css";
@import "./styles/meter.css";
@import "./styles/chart.css";
@import "./styles/narrow.css";
@import "./styles/short.css";
@import "./styles/contrast.css";

@palette { color: #1f6f78; gray: warm }

:root {
  --font-size: 14px;
  --font-heading: "Iowan Old Style", Charter, Georgia, "Liberation Serif", serif;
  --font-ipa: "Charis SIL", "Gentium Plus", "Lucida Grande", "Segoe UI", "DejaVu Sans", sans-serif;

  /* The scope is ink on paper even in dark mode, so that a formant is always a dark band. */
  --paper: rgb(252 249 241);
  --ink: rgb(24 22 34);
  --rule: rgb(24 22 34 / 0.16);
  --pitch: #7b3fbf;
  --f1: #e0402f;
  --f2: #1677e0;
  --f3: #12965a;
  --flag: #d97a00;
}

.ipa { font-family: var(--font-ipa) }
