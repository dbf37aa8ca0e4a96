# Keep the Ring Turning

A full-screen terminal game: grow a spinning space settlement, and keep it in balance.

    stet build && tmp/main
