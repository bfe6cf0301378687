.fair-share { flex-flow: row wrap; align-items: center; gap: 0.5rem 2rem; padding-block: 0.5rem }
hgroup { gap: 0 }
hgroup p { margin: 0; font-size: 0.8125rem }

ol {
  display: grid;
  flex: 1 1 46rem;
  grid-template-columns: repeat(auto-fit, minmax(8.25rem, 1fr));
  gap: 0.5rem 1.125rem;
  margin: 0;
  padding: 0 0 0.25rem;
}
li { display: grid; gap: 0.125rem; margin: 0 }
li p { display: flex; justify-content: space-between; font-size: 0.8125rem }
li b { font-weight: 600 }
