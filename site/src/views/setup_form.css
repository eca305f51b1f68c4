.names input { width: 100%; }
.description { margin-top: -0.5rem; font-size: 0.875rem; }
details { margin-block: -0.75rem; border: 0; }
