.pocket { display: none }

@media screen and (max-width: 56rem) {
  .pocket {
    position: sticky;
    bottom: 0.5rem;
    z-index: 5;
    display: flex;
    flex-wrap: wrap;
    justify-content: space-between;
    gap: 0 1rem;
    margin: 1rem 0 0;
    padding: 0.625rem 0.875rem;
    border-radius: 12px;
    background: #16345c;
    box-shadow: 0 4px 16px #0005;
    color: #fff;
  }

  .pocket.short { background: #8d1f23 }
}
