.nested { padding-inline-start: 1.6rem }
