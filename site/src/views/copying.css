textarea { width: 100%; max-height: 60vh; font-size: 0.875rem }
