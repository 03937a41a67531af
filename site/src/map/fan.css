:global(.arrow) path.strand { marker-end: none; }
