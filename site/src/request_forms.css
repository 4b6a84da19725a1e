.wanted { max-height: 30dvh; overflow-y: auto }
.wanted small { white-space: normal }
.wanted li { flex-wrap: wrap; row-gap: .25rem }
.wanted li > div { flex: 1 1 10rem }
