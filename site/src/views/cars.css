.cars { display: grid; grid-template-columns: repeat(auto-fill, minmax(min(27rem, 100%), 1fr)); align-items: start; gap: 0.75rem }
