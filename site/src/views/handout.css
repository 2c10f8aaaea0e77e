.handout { display: flex; gap: 0.4rem }

button { background: #ffffff1f; color: #fff }
button:hover { background: #ffffff38 }

@media print {
  .handout { display: none }
}
