.permalink { color: inherit; font-size: 0.84rem; text-decoration: underline }
