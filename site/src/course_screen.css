form :global([role=combobox]) { width: 100%; margin-top: .4rem }
