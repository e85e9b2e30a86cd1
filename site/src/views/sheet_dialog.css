/* With a height of its own, it needn't be sized to fit 100,000 rows. */
textarea { field-sizing: fixed; height: 10rem; font-family: ui-monospace, monospace }
