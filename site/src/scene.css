.tilt { transition: rotate 0.18s ease-out }
.resting { animation: rock 1.1s ease-out }
.home .tilt { transition: rotate 0.3s, translate 0.3s ease-out; animation: rock 1.1s 0.3s infinite }
.pop { animation: pop 0.35s ease-out }

@keyframes rock {
  20% { transform: rotate(7deg) }
  45% { transform: rotate(-5deg) }
  70% { transform: rotate(2.5deg) }
}
@keyframes pop { 0% { scale: 0.75 1.2 } 50% { scale: 1.12 0.9 } }
