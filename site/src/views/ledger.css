/* It's in the day's own cell, which stays in sight while a phone scrolls through the figures. */
.differs { display: grid; width: 6.5rem; margin-left: auto; font-size: 0.75rem; line-height: 1.25; white-space: normal; overflow-wrap: anywhere; }
