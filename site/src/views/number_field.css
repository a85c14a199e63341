/* It has its room while it's empty, or it would move the form's buttons from under a press. */
.range { min-height: 2lh; margin: 4px 0 0; font-size: 12px }
