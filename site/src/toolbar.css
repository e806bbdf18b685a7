.toolbar { display: flex; flex-wrap: wrap; margin: 0.4rem -0.6rem -0.25rem }
