label { grid-template-columns: 1fr; margin: 0; font-size: inherit; }
span { display: flex; justify-content: space-between; }
input { width: 100%; margin: 0; }
