/* It takes the same room with or without words, so nothing moves under the pointer. */
.release-wait { flex: 6rem; min-width: 0; overflow: hidden; font-size: 0.875rem; text-overflow: ellipsis; white-space: nowrap }
