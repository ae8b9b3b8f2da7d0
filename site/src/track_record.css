.counts { display: block; margin-top: .3rem; font-weight: 600 }
