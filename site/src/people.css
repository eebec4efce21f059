li { align-items: center; gap: 0.5rem }
.name { flex: 1; overflow-wrap: anywhere }
.invite { justify-content: space-between }
.invite > :first-child { display: grid }
.invite code { padding: 0; border: 0; background: none; font: 700 1.1rem var(--typewriter); user-select: all }
