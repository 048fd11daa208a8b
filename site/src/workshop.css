/* These only take the focus so that a keyboard keeps its place. */
[tabindex="-1"] { outline: none; }
