.wanted { max-height: 30dvh; overflow-y: auto }
.wanted small { white-space: normal }
