.files { display: flex; flex-wrap: wrap; gap: 0.1rem; margin-inline: -0.6rem }
