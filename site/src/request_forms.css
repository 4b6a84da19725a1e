.wanted { max-height: 30dvh; overflow-y: auto }
