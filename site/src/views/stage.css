.stage {
  display: grid;
  gap: 14px;
  padding: 16px 18px;
  border-radius: 14px;
  background: radial-gradient(120% 140% at 50% 0, #27408f, #131f4d 70%);
  color: #e9edfb;
}

.mirror {
  --tallest: 340px;
  display: grid;
  grid-auto-columns: minmax(0, 1fr);
  grid-auto-flow: column;
  gap: 22px;
}

figure { display: flex; flex-direction: column; gap: 6px; margin: 0 }
figcaption { color: #bcc8f2; font-size: 12px }

/* The two windows meet in the middle, as a thing and its reflection do. */
.side-ltr { align-items: end }
.side-rtl { align-items: start }
