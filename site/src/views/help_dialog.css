.help { --column-width: 16rem; width: min(46rem, 100vw - 1.5rem); max-width: none }
