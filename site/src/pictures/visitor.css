.visitor { animation: arrive 0.4s ease-out; }
@keyframes arrive { from { opacity: 0; transform: translateX(90px); } }
