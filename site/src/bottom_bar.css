#bottom-bar { position: sticky; bottom: 0 }
