.unreadable { flex-wrap: wrap; align-items: center; }
.unreadable p { flex: 1 1 16rem; }
