.differs { display: grid; min-width: 8rem; overflow-wrap: anywhere; }
