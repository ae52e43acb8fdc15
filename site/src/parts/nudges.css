.controls .verdict { flex: 1 1 20rem; padding-bottom: 0.2rem; }
