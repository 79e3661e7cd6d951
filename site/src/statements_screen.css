/* The statements that are still to be issued. A long amount goes below its name. */
.due > li { flex-wrap: wrap; justify-content: end }
.due > li > div { flex: 1 1 7rem }
