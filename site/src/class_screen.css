.stats { margin-bottom: 2rem }
