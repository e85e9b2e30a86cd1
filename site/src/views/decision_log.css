.log { margin-top: 1.5rem; padding: 1rem 1.25rem 0.5rem; outline: none }
li { flex-wrap: wrap }
li > div { flex: 1 1 16rem }
