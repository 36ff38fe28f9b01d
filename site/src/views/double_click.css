.shield { position: fixed; z-index: 9; width: 40px; height: 40px; margin: 0; translate: -50% -50% }
