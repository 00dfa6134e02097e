.unread .alert { display: flex; flex-wrap: wrap; align-items: center; gap: 0.4rem 0.6rem; border-radius: 0 }
.unread p { flex: 1 1 20rem }
